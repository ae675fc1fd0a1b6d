{"story":{"claims":[{"before":"Cases in Ashby went ","words":"up to 400","decision":{"confirmed":{"source":{"amount":{"cell":["1","Cases"]}},"is_reversed":false,"rounded_zeros":2}},"is_late":false}],"ending":"."},"original":{"name":"","text":"Rank,Town,Cases\n1,Ashby,398\n2,Elmton,352\n3,Oakham,91\nTotal,,841"},"revised":{"name":"","text":""},"renames":[]}
