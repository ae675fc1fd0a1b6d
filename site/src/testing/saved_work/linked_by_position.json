{"story":{"claims":[{"before":"Ashby had ","words":"412","decision":{"confirmed":{"source":{"amount":{"cell":["1","Cases"]}},"is_reversed":false,"rounded_zeros":0}},"is_late":false}],"ending":" cases."},"original":{"name":"","text":"Rank,Town,Cases\n1,Ashby,412\n2,Elmton,352\n3,Oakham,91\nTotal,,855"},"revised":{"name":"","text":""},"renames":[],"answers":[],"is_upgraded":true,"early_text":""}
