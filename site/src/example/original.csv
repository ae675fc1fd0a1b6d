District,Filings 2025,Filings 2026,Evictions,Unpaid rent ($),Filing rate (%)
Eastfield,318,655,341,"1,480,200",9.4
Harborside,702,731,322,"1,910,500",7.1
Millbrook,455,512,236,"1,102,300",8.8
Northgate,540,602,298,"1,356,800",9.1
Old Town,389,301,139,"790,400",4.6
Riverside,287,236,104,"574,900",3.9
Tannery Row,196,243,118,"538,100",6.2
Westmoor,421,447,201,"1,120,800",5.5
