# Train 1, first stage
vessels A1 A2 A3
limits scale=20000 combined=45000

2027-01-04 day scale=0.04 silt=0.02 biofilm=0.01 flows A1=210 A2=200 A3=190
2027-01-05 day scale=0.05 silt=0.03 biofilm=0.01 flows A1=205 A2=200 A3=195
2027-01-06 clean acid 60% scale,silt A1
2027-01-06 swap A3
2027-01-07 day scale=0.04 silt=0.02 biofilm=0.015 flows A1=215 A2=180.5 A3=220
