number,road,surname,lane_end
280,Mill Road,Abbott
811,Mill Road,Munoz
1830,Mill Road,Schmidt
2370,Mill Road,Whitfield
2600,Mill Road,Baker
150,Fox Lane,Okafor,1360 Mill Road
420,Fox Lane,Reed,1360 Mill Road
380,Hollow Road,Lindqvist
655,Hollow Road,OBrien
900,Hollow Road,Miller
940,Hollow Road,Miller
