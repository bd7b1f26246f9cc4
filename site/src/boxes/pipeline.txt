scan carbon
ends Ref: PLN/79/007 | - 2 -
text would cross the Sedge Marsh on piles, which is shorter by three kilometres but can only be built in a hard frost.
text The second route follows the railway. It is dearer, and the Railway Administration has not answered our letters.
text I recommend the railway route, and that someone go and see them.
signed Ilka Maren | Assistant Engineer

scan white
letterhead MINISTRY OF PUBLIC WORKS | Water Division, Republic Square, Veldra
ends Our ref: MPW/79/1630 | 6 February 1979
title APPROVAL OF THE ORLEC PIPELINE
text The Minister approves the laying of a main from the Orlec springs to Korvat, by the route along the railway.
text The surveyor's report is returned herewith. The Minister has read the summary.
signed H. Dorn | Under-Secretary
line Enc. Survey report
line Enc. Conditions of grant
seal 230 430 | MINISTRY OF PUBLIC WORKS | WATER
stamp 440 690 | RECEIVED | 12 FEB 1979
foot | Page 1 of 1

scan white
ends Ref: SUR/78/44 | 30.11.78
title SURVEY REPORT
text The line was walked from the springs to the town boundary between the 6th and the 17th of November. It is 14.2 kilometres long and falls 96 metres, so that the water will need no pumping.
text The ground is gravel as far as Orlec Halt, and clay from there on. Rock was met only in the cutting at the ninth kilometre.
foot | Sheet 1 of 3

scan white
ends Ref: SUR/78/44 |
text Eleven holdings are crossed. Ten of the holders are willing. The eleventh keeps geese, and was interviewed from the road.
signed J. Pokorny | Surveyor
line Enc. Appendix 1: Route map
seal 240 215 | STATE LAND SURVEY | ORLEC
foot | Sheet 3 of 3

scan white
ends Ref: SUR/78/44 |
columns 0 8 38
row Km | Place | Height, m
row 0.0 | Orlec springs | 312
row 3.4 | Orlec Halt | 288
row 6.1 | Goose farm | 270
row 9.0 | Railway cutting | 259
row 12.5 | Brickworks | 228
row 14.2 | Castle Hill reservoir | 216
foot | Sheet ~2 of 3

scan buff
ends Ref: SUR/78/44-1 |
title APPENDIX 1: ROUTE MAP
drawing route_map
foot Scale 1:50000 | Sheet 1 of 1

scan white
ends Ref: WAY/79/12 | 19 March 1979
title DEED OF WAYLEAVE
text The holder of plot 61 at Orlec allows the Veldra State Waterworks to lay and keep a pipe beneath the plot, and to enter it for repairs.
text The Waterworks shall shut every gate that it opens, and shall do no digging while the geese are sitting.
foot | Page 1 of 2

scan white
ends Ref: WAY/79/12 |
text In return the holder shall have one standpipe and one trough, free of charge, for as long as the pipe is in use.
signed B. Husak | Holder
seal 240 230 | DISTRICT NOTARY OF ORLEC | NOTARY
foot | Page 2 of 2

again 7

again 8

scan buff
ends No. BL-201 | 7 May 1979
title PERMIT TO BLAST
text The bearer may fire charges of up to five kilograms in the railway cutting, between the morning train and the noon train.
text A red flag is to be shown at each end.
seal 430 350 | STATE SAFETY INSPECTORATE | NORTH
foot | Page 1 of 1

scan buff
ends No. BL-202 | 7 May 1979
title PERMIT TO BLAST
text The bearer may fire charges of up to five kilograms in the railway cutting, between the morning train and the noon train.
text A red flag is to be shown at each end.
seal 415 365 | STATE SAFETY INSPECTORATE | NORTH
foot | Page 1 of 1

scan white
letterhead VELDRA STATE WATERWORKS | Engineering Department, 4 Sluice Street, Korvat. Telephone 2214
ends Our ref: ENG/79/3~88 | 22 October 1979
title CERTIFICATE OF COMPLETION
text The Orlec main was filled on the 15th and held at one and a half times its working pressure for a day and a night. The results for each length are on the sheets that follow.
foot | Page 1 of 5

scan white
ends Our ref: ENG/79/388 |
columns 0 22 38
row Length | Loss, litres | Result
row Km 0 to 3 | 4 | Passed
row Km 3 to 6 | 7 | Passed
row Km 6 to 9 | 1,900 | See trough
pencil 330 290 | Tap left on.

scan white
ends Our ref: ENG/79/388 |
text I certify that the work is complete and fit for use.
signed Ilka Maren | Assistant Engineer
seal 235 210 | VELDRA STATE WATERWORKS | ENGINEER
foot | Page 5 of 5
