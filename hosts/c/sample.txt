e,t kZCZCZCZC #0417 #0417 #0417
KALU GANGA AT RATNAPVRA IS 9.4 M AND RISNG. SEND 250 KG RICE TO THE TEMPLE.
QXQXQXQX
w;;jZC7CZZC #0417 #04 #0417
KALU GAN3GA AT RATNAPURA IS 9.4 M AND RISING. SEND 280 KG RICE TO TH
hq zZCZCZCZC #0418 #0418 #0418
BOIL ALL WELL WATER.
QXQXQXQX
p0 vvU GANGA AT RATNAPURA IS 9.1 M AND RISING. SEMD 250 KG RICE TO THE TEMPLE.
QXQ-QXX
ZCZCZCZC #0417 #0417 #0417
KALU GANGA AT RATNAPURA IS 9.4 M AND RISING. SEND 250 KG RIE TO THE TEMPLE.
QXQXQXQX
ZCZCZCZC #0419 #0419 #0419
SEND 12 BOATS TO GAxLE.
=JNGNGAPG
QXQXQXQX
ZCZCZCZC #0419 #0419 #0419
SED 12 BOATS TO GALLE.
=JNGNGAPG
QXQXQXQX
