District,Filings 2025,Filings 2026,Evictions,Unpaid rent ($),Filing rate (%)
Harborside,702,731,371,"1,910,500",7.1
Northgate,540,659,362,"1,451,600",10.0
Eastfield,318,598,330,"1,338,700",8.6
Millbrook,455,512,236,"1,102,300",8.8
Westmoor,421,447,228,"1,120,800",5.5
Old Town,389,301,139,"790,400",4.6
Riverside,287,296,151,"668,600",4.9
Tannery Row,196,243,118,"538,100",6.2
