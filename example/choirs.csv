choir,promised,section,singers,lowest,easy_low,easy_high,highest
Tartu Segakoor,3,Soprano,18,B3,D4,F5,A5
Tartu Segakoor,,Alto,16,F3,A3,C5,E5
Tartu Segakoor,,Tenor,9,B2,D3,F4,A4
Tartu Segakoor,,Bass,12,E2,G2,B3,D4
Võru Kirikukoor,2,Soprano,11,C4,D4,D5,F5
Võru Kirikukoor,,Alto,13,G3,A3,A4,C5
Võru Kirikukoor,,Tenor,4,C3,E3,D4,F4
Võru Kirikukoor,,Bass,6,G2,A2,A3,C4
Pärnu Meeskoor,3,Tenor,22,A2,C3,F4,A4
Pärnu Meeskoor,,Bass,26,D2,F2,B3,E4
Saaremaa Naiskoor,2,Soprano,15,B3,C4,E5,G5
Saaremaa Naiskoor,,Alto,17,F3,G3,B4,D5
Jõgeva Lastekoor,3,Treble,34,B3,D4,C5,E5
