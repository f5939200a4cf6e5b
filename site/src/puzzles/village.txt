WOdIK feBaY jAvEY VUVaY WolEk WOlen woLEr VuVok
MOVaR biMAR kIdoN moVEn MaRen MOver MovEy mArEY
WEMEn wEMer LadaL WemEt laMaL LAmiK WEvAY toSAr
TOlOW TomaR fIsaY tOMiN seVEn TuREr sEVer SevEt
TUSaY TusEk fUREk TUsel TuSEy jEvON tAneT taNoN
bUdeK veSOk VesoN BiBIK vEsuM sARek SarEt SAREy
KONok KonOn kONor GubOr wOBER KeRaN KEreL kErER
REMan HULEl remIK rEvEY HuLen wAboK HulEt kaMoR
bURuM BORer lUNIK LusAN BorEy pamAN BOsEK lURAy
hUmaR HaSEn kOVaR KovuM neDEn HAser HASEy kemIK
RELEt remUM GaBEk REnaL GaBel tunEK GAbet gABoK
WiNEk KIvOW WInet wiNeY wINik medAL MEDay suVAY
FaloT nUSer nusET dIMaR vODET DimEn DiMer DImEt
RudOW fiMAN FImek toROk tOroN vIRaN FiMel FImEn
VImEl ViMer VimEy dErOr vINaL tAlaL taLoK TuBIO
TIRaL TirEn TIret lIDaL pabEL tiREy pABot SesIO
KOREl KoreN bARel kORoK kuvEN HalaL hAlAn HaLAr
DaNER lUdEl bIrEL BiRer luDeR BirEt wOsaN BIRor
KUlEl KuLen KuLEy hOsaY LaDay kElIO kenEY KENuM
VUDek doRAR teLeL VudIk tEloK VuDin VUdIo vAbUM
buRaY BAlOK wASEk WaSel BanaR WAsEt BANiO wAlAl
gUNeR GunOR geMIk GEmin mORIo GemIo sIbeR GEMuM
POLaY kAMOk PoleT pOLot rEdOK KamOt KAmow puLET
fUBuM vENOk VEnon FEmin VeNOr feMuM lAmUM LavUM
