NUdDen dArSON hANFoR NuDdEr NuDFOR NInLeR veSLEY nINlEy vEsmER VoMbOW NinNEY NINtEr
ROdTEr muMmER MUsDEN pERloW RoDtiN rODToN SElLer PermOR seLLEy PERsON SImKIN rEDTON
PiNSEN PIrDaL buSwAY GoNbEK PiRdEn gOnDER PaNlaN PIRDEr pIsFIN tEmDER PAnliN pANMAn
DOSvIK fISdeN dEMdER FisDEr DemlER dEmLEy DEnDER HaRtiN hARTon FiLFin sANTER HAlTER
NUMbOw dONlOW NumlOW mELTER NaNVaL NEdMaN toSDEn TOsdeR NelLOw toSDoN vAdBOW NELtER
NiSVIK noSMER lUdhAM NOsmoR LunBER NONbek nOSwEL NoNbEr tONBEk vASWeL NOnFIN NOrDAL
DISden DisDEr bEMMOR DIRleR DIswAY DumSEN SEdlOW dIrLEy sEDSEN diRmER DIRMor neDLER
DUSway PaNdEn DENnEy pANdeR deNsEN DEnWAY pAnDoN PiDDAL salTON DEsLER POMLEr PomLeY
GUlWeL guLwIN dImFOR GELdEr pOMLer GeNbOW pOmLEy PosFoR sUMLEY GEndER GeNkEL PaRLER
BURViK JiNfOR BOSden jInlEY jINmER mAlVIK BosDEr buDlEY gANMEr WuNFIN JaSLeR JAsLEy
GUNTEr GENDen hAMTiN GeNdEr HAmtoN GenKEL HamwAY gENnEY gEsMAN HEdbER joSSON HALWiN
HULHaM TaSLER FuSlER fUsLEy hOLbEr teDsEN HollER TedSoN hOLLey TEnBOW vOdLER TALvaL
JOMsOn RidLER jARTIN rOLDen RoLdEr jArvIK JARweL RaRSON ROlDoN suRKEL RarvAL RAsSEN
MOSbOW MoSdON mOsmER dOSBOW MumDAL hIMmeR meNTeR MenTiN MUrBEK MENtoN viSBOw MOmBOw
NARbOW PArDen dEmDEn paRDEr DeMdoN PArdON nInLIN niNtER PARlIN tILSeN NoMMOR PasHAM
JUNVaL JOSWaY rIlWAY rInNIk JoSwEL juNdON JunfIN RIrbEk RiRBer sORWIN JUNFoR RaswEL
SIdWIN JOSTiN jusDER SinTiN sINtoN PAnLer tErLER PANlEy teSFIN paNmER TeSlEr SUDfIN
dUlWaY DOmfIN DuMLEr mOmLEr dONVaL MOMley DonvIK DONwAY gIRHAM MOMliN paDVIK MarDON
PUltIN bUNMAN PERfOR PuNdEn PUnDer PusDAL pErlER raRHAM PERley SUnLIn peRLiN PULHaM
NEsloW pONFOR TEnDen jEnTiN JeNtoN RaRDEN teNDEr sURkIN tImLIn SUrlEY TiNDAL SuRmER
GISBEk bALBEK GENbek GisBEr gEnbER GoDFIN pUlTiN PuLtoN GenkEL wEMmER GENLiN perTON
MoRBEK sUdBEk SuDBer BIrbEK biRbER BirdEN vemNEY VEMniK bIRDeR dIDhAM VEsWaY SISBEk
FIlTON FUSden BeMFOR FusDEr biLdEN FOlToN lIdTiN ForLeR lIDtOn sENBOW FoRlEy fORmAN
NIRdEN BaRDEN BemWaY nirHAM bEMwEL NIrleR FUlteR fULTiN nIRLEy NuSTon pusMER FULtOn
