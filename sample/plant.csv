chiller,capacity_tr,valves,pumps,compressor
CH-1,2500,EV-1 CV-1,P-1|P-2|P-3|P-4,COMP-1
CH-2,2500,EV-2 CV-2,P-1|P-2|P-3|P-4,COMP-2
CH-3,2500,EV-3 CV-3,P-1|P-2|P-3|P-4,COMP-3
CH-4,2500,EV-4 CV-4,P-1|P-2|P-3|P-4,COMP-4
