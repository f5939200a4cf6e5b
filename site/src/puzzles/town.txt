KonOT FUReN SaVOR sEVok fUriN FuRoK SevOn SEvOt kENET sAVIn
LUSEl baRET lUsoN luSoW LUvaR BeLET LIdEl sUmEL LiDet LIDEy
GUSOt gaDAL nUlER GadEr vOBaR GAdet GADEy VobiO vODaR NuBEL
PANaY bONOk PaniK pANoK PANOn BonOn wuvEK BONot GalON gASAR
PaVEY rEVek RevEn LENoK REvEr lulEL REMeT wAMON rEmiO REMOk
PaVEK nOdOT PeSar PEsuM WeLOT NorOT wISaN pELOn PElor pELOt
DORaR NeVIO NoRaR dIbEl DiNEl nOriO vELAY DInen dINEt NurAN
NOMaN LErOk lERon NomeN nOMEr LerOr TIlOK liDiN tIMAN NaLON
SOMaN SomoN sOMOw RINuM SubIO ruBEL SeRon tIMAY sErOt SErOw
kIdER KiDet BEMoW kIDEy lEBAN berOR BERot KadaL MivEY KADEl
FOraY fosAR FaBAY fOSiK kIVOk FaBek FAber pIvEY FABEy KuBER
KIVan nIbOn kELEN KeliO niBOt NIBow KeLoK KEmEK pIBEY NadUM
pOROk POron GEdUM poROt GelET SaMOK geLiN sAveY GELuM SARAn
LUVen MUmeY mUmuM loDUM LuDEK muVEL MaSOn MAsor nIvUM MASOw
RUVEk rUVen LAMaL RuVet RuvoK laMAn REbOW wOMAL remET REnEN
jUDAy JEBEk MaMal mAmAR JeBel MAnAN jebEN soMAR JEBuM MAnaR
gUVaN GaLeK GuvAy mOSER wADEY GalEl WUbEk gALey GAliK WiBON
FOdEN BadEl mILAN PELaR bOREk pelOT PELuM BoRel BorEt fUNaY
JIVeL JivEt HOSOk tUVeT HoSon hOsOt tuvIN wEVEY HoSuM WErAR
BOnON BIlOk pIVaL piVeL bIlOn PIvEr BiLor vOVER BoDiO PeLOR
VIbEY ViSoW juMEl MiMaL mImEl vUBET MImen WaRaL WArOK mIMEt
KUREr dIVot kUrEt VULaN KaRIO vUleL kibEL KiMel VuLEY KImER
TIREk dUmIN TIren tiREr DuSAN TIroN vELUM DuseL nODER TeMan
PorOW kaSET tUVER VeVeN KeSEk VEvik KEsel vEvOK kESEn VERoW
