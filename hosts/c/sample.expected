== #0417, copies: 1, quantities confirmed: 0 of 2, unchecked
[KALU GANGA AT RATNAPVRA IS 9.4 M AND RISNG. SEND 250 KG RICE TO THE TEMPLE.]
== #0417, copies: 2, quantities confirmed: 1 of 3, unchecked
KALU [GAN3GA AT] RATNAP[V]RA IS 9.4 M AND RIS[I]NG. SEND [250 KG] RICE TO TH[
hq zE TEMPLE.]
== #0418, copies: 1, quantities confirmed: 0 of 0, unchecked
[BOIL ALL WELL WATER.]
== #0417, copies: 3, quantities confirmed: 2 of 2, unchecked
KALU GANGA AT RATNAPURA IS 9.4 M AND RISING. SEND 250 KG RICE TO THE TEMPLE.
== #0417, copies: 4, quantities confirmed: 2 of 2, unchecked
KALU GANGA AT RATNAPURA IS 9.4 M AND RISING. SEND 250 KG RICE TO THE TEMPLE.
== #0419, copies: 1, quantities confirmed: 0 of 1, mismatched
[SEND 12 BOATS TO GAxLE.]
== #0419, copies: 2, quantities confirmed: 1 of 1, verified
SEND 12 BOATS TO GALLE.
