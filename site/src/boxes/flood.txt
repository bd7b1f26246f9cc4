scan white
letterhead VELDRA STATE WATERWORKS | Engineering Department, 4 Sluice Street, Korvat. Telephone 2214
ends Our ref: ENG/87/114 | 12 March 1987
line To the Director General
text Central Office, Korvat
title FLOOD DAMAGE AT PUMP HOUSE 3
text On the night of 8 March the river rose two metres above its winter mark and entered Pump House 3 by the cable duct. Both pumps stood under water for eleven hours.
text The night attendant, Mr Oskar Brel, cut the power in good time and carried the log books to the roof, where he was found at dawn in good spirits.
text The lower town is being supplied by tanker. This cannot go on past the end of April, when the tankers are owed to the beet farms.
stamp 450 690 | RECEIVED | 16 MAR 1987
foot | Page 1 of 2

scan white
ends Our ref: ENG/87/114 |
text Pump A can be rewound. Pump B dates from 1931, and its maker no longer exists. I ask for authority to order parts at once, and to raise the river wall by one metre before the autumn.
text The cost is set out in the first annex. The second shows where the water came in. I drew attention to this duct in 1982, 1984 and 1985.
text Yours faithfully,
signed Ilka Maren | Chief Engineer
line Enc. Annex A: Schedule of repairs
line Enc. Annex B: Site plan
seal 250 385 | VELDRA STATE WATERWORKS | ENGINEER
foot | Page 2 of 2

scan buff
ends Ref: ENG/87/114-A |
title ANNEX A: SCHEDULE OF REPAIRS
columns 0 4 40 48
row No | Work | Days | Crowns
row 1 | Dry out and rewind pump A | 14 | 8,400
row 2 | Replace pump B | 45 | 31,000
row 3 | Renew the switchboard | 10 | 6,250
row 4 | Seal the cable duct | 2 | 180
row 5 | Raise the river wall | 60 | 22,700
row 6 | Clear silt from the wet well | 6 | 1,470
row | Total | | 70,000
text
text Prices are those of January. Item 4 should be done whatever is decided about the rest.
foot | Sheet 1 of 1

scan buff
ends Ref: ENG/87/114-B |
title ANNEX B: SITE PLAN
drawing site_plan
pencil 330 700 | water came in at X
foot Scale 1:500 | Sheet 1 of 1

scan white
letterhead STATE SAFETY INSPECTORATE | Northern District, Government Buildings, Korvat
ends Ref: INS/87/031 | 24 March 1987
title REPORT OF INSPECTION
line 1. Scope
text I visited Pump House 3 on the 19th and 20th of this month, with the Chief Engineer and a pair of borrowed waders.
line 2. The building
text The walls are sound. A line of silt runs round the pump hall at the height of the door handle. The floor of the store has lifted, and should not be walked on. A pike was recovered from the valve pit and returned to the river.
stamp 170 690 | RECEIVED | 26 MAR 1987
foot | Page 1 of 5

scan white
ends Ref: INS/87/031 |
line 3. The machinery
text The windings of pump A were tested and found wet throughout. The casing of pump B is cracked from the flange to the drain cock. The crack is rusty along half its length, and is older than the flood.
line 4. The switchboard
text The board is of slate, with open knife switches. It was condemned by my predecessor, and by his. It is not to be made live again.
text The attendant's practice of drying his socks on it is to cease.
foot | Page 2 of 5

again 6

scan white
ends Ref: INS/87/031 |
line 7. Water quality
text Samples were drawn at six standpipes in the lower town. Five were fit to drink. The sixth, in Tanners' Row, was not, and the notice to boil water must stay up there until three clean samples have been taken on three days running.
line 8. Staff
text One man is on duty at night, with no telephone. The nearest is at the Ferry Inn, which closes at ten. I do not regard this as an alarm system.
foot | Page ~4 of 5

scan white
ends Ref: INS/87/031 |
line 9. Requirements
text The enterprise is required, within ninety days, to seal the duct, to renew the switchboard above flood level, and to install a telephone.
text I recommend that Mr Brel's conduct be recognised in some suitable way.
signed T. Havlik | District Inspector
seal 240 320 | STATE SAFETY INSPECTORATE | NORTH
foot | Page 5 of 5

scan buff

scan carbon
title MEMORANDUM
ends Ref: FIN/87/208 | 21.05.1987
line From: Accounts
text To: Engineering
text The Korvat Machine Works has billed us for two impellers. The storekeeper has signed for one. Kindly say whether the other is in the pump, in the store or in the river.
text The bill has been paid in the meantime, as the quarter was closing.
signed R. Osk | Chief Accountant
line Enc. Invoice KM-4471
line Enc. Delivery note

scan white
letterhead VELDRA STATE WATERWORKS | Office of the Board, Central Office, Korvat
ends Ref: BRD/87/04 | 2 April 1987
title MINUTES OF THE BOARD
text Present: the Director General, the Chief Engineer, the Chief Accountant and Mrs Dunai for the works council.
text 1. The minutes of the last meeting were read and agreed.
text 2. The Chief Engineer described the flood. The Director General asked why nobody had warned him about the duct. The Chief Engineer read out three letters. The Board moved on to the next item.

scan white
ends Ref: BRD/87/04 | - 2 -
text 3. The Board considered the schedule of repairs, and voted 47,300 crowns. The river wall is put off to the next five-year plan.
text 4. Mrs Dunai proposed a bonus for the night attendant. Agreed: one week's pay.
text 5. The canteen's request for a second urn was referred to a committee.
pencil 300 380 | Retype - see the D.G.

scan white
ends Ref: BRD/87/04 | - 2 -
text 3. The Board considered the schedule of repairs, and voted 70,000 crowns. The river wall is to be raised without delay.
text 4. Mrs Dunai proposed a bonus for the night attendant. Agreed: one month's pay.
text 5. The canteen's request for a second urn was referred to a committee.

scan white
ends Ref: BRD/87/04 | - 4 -
text and the Director General asked that his remarks under this item be kept apart from the minutes.
text 9. There being no other business, the meeting closed at ten past six.
signed A. Voronek | Director General
seal 235 290 | VELDRA STATE WATERWORKS | BOARD

scan white
ends No. CON/87/019 | 14 April 1987
title CONTRACT FOR WORKS
text Between the Veldra State Waterworks, called the Employer, and the Korvat Machine Works, called the Contractor.
line Article 1
text The Contractor shall rewind one pump and supply another, able to lift ninety litres a second to the Castle Hill reservoir.
line Article 2
text The work shall be finished by the last day of June. Rain is not an excuse.
foot | Page 1 of 3

scan white
ends Ref: INS/87/031 |
line 5. The cable duct
text The duct passes through the river wall forty centimetres below the level of an ordinary spring flood. It was stopped with a sack.
line 6. The river wall
text The wall is in fair repair, but too low. Marks cut in the gatepost show that it was overtopped in 1924, 1947 and 1965.
pencil 220 390 | Borrowed for the contract - I.M.
foot | Page 3 of 5

scan white
ends No. CON/87/019 |
line Article 3
text The price is 39,400 crowns, of which a third is due on signing and the rest when both pumps have run for a week together.
line Article 4
text For each day's delay the Contractor shall forfeit one hundred crowns.
line Article 5
text The old pump B remains the property of the Employer, who has promised it to the town museum.
foot | Page 2 of 3

scan white
ends No. CON/87/019 |
line Article 6
text Any dispute shall go to the State Arbitrator. Made at Korvat in two copies, each as good as the other.
signed A. Voronek | For the Employer
signed P. Zeman | For the Contractor
seal 235 270 | VELDRA STATE WATERWORKS | BOARD
seal 215 400 | KORVAT MACHINE WORKS | SALES
foot | Page 3 of 3

scan buff
letterhead KORVAT MACHINE WORKS | Pumps, winches and castings since 1889. Foundry Lane, Korvat
ends No. KM-4471 | 11 May 1987
title INVOICE
columns 0 36 48
row Goods | Number | Crowns
row Bronze impeller, 340 mm | 2 | 2,960
row Shaft seal | 4 | 312
row Copper wire, by the drum | 3 | 1,845
row Carriage | | 40
row Total | | 5,157
text
text Payable within thirty days.
stamp 420 560 | PAID | 19 MAY 1987

scan lined
pencil 400 78 | 3 June 1987
hand
hand Dear Sirs,
hand I have lived in Tanners' Row for fifty-one years and have never before had to boil my water for twelve weeks together.
hand My kettle has worn through. It was a wedding present, and I should like to know who is going to pay for it.
hand The young man with the tanker is very civil but he comes at six in the morning and sings.
stamp 440 690 | RECEIVED | 5 JUN 1987
pencil 290 800 | (1)

scan lined
hand I am told that the pump is mended. If so, somebody might come and take down the notice, as the children have drawn on it.
hand Please give my regards to Mr Brel, whose mother I knew.
hand Yours truly,
hand Mrs Agata Lenz
pencil 290 800 | (2)

scan white
letterhead VELDRA STATE WATERWORKS | Office of the Director General, Central Office, Korvat
ends Ref: ORD/87/052 | 1 July 1987
title ORDER OF THE DIRECTOR GENERAL
text 1. Pump House 3 is returned to service from noon today.
text 2. Mr Oskar Brel is awarded the Badge of the Exemplary Waterworker, second class.
text 3. One kettle is to be issued from stores to Mrs A. Lenz, of Tanners' Row.
signed A. Voronek | Director General
seal 235 500 | VELDRA STATE WATERWORKS | BOARD
foot | Page 1 of 1

scan lined
pencil 120 206 | Ilka - rang twice about the key.
pencil 120 238 | Try the blue drawer.
pencil 330 302 | - R.
