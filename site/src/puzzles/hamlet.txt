WIlI lENi LEno WivE wuLE LeNu
MUmA LaNa muNY wOvA LAni lANy
NIRa feRU NIre NirI hEnU nEBu
pUdA tONE PiMe PImi TonI PiMo
hOVe HOvi faRE HovU fiRA FIsy
kODa KOde koDY FobI jiDU JIvy
gUNy moSI GeLo tIdY GelY GEsy
NobU nOsO jaMA tELa JAmu JAMy
LuNa lUrU daVU DeRa nOmU DEre
TUde TuDi foDE TuDo hInU tEnA
LURi gULy kiNY LUry LusI lAmA
NobE noVE pIvY BeRe BEri bERu
jUbA JeLa tONy viMA JelY JEsy
WEna WeNi FaRA wENy fAvU SuvI
jObO JeLa jOsE liLE JEle JELo
TuMe tUmI reVI RilI tUMy RIsi
PEle PeLy dAlY piDE hALy HarY
jOVi JOvo baSO JOvy beRO BilA
GulY gUmY beSA BiMe sUDe BImo
JUbe JUbo daVY jUBy DivI doDU
hUNy HiLu HilY suNY tUbY HImy
VoLi VOlu vOLy maRU MebU MEnU
JinO juMU BadE nAVa BAdi bADo
gEsY DEmo hAsO paMO DeMy DoLy
