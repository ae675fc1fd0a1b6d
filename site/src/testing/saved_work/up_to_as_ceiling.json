{"story":{"claims":[{"before":"Cases in Ashby went ","words":"up to 400","decision":{"confirmed":{"source":{"amount":{"cell":["Ashby","Cases 2026"]}},"is_reversed":false,"rounded_zeros":2}},"is_late":false},{"before":". Elmton had ","words":"352","decision":{"confirmed":{"source":{"amount":{"cell":["Elmton","Cases 2026"]}},"is_reversed":false,"rounded_zeros":0}},"is_late":false},{"before":", down from ","words":"520","decision":{"confirmed":{"source":{"amount":{"cell":["Elmton","Cases 2025"]}},"is_reversed":false,"rounded_zeros":0}},"is_late":false},{"before":". Oakham faces a backlog of ","words":"up to 91","decision":{"confirmed":{"source":{"amount":{"cell":["Oakham","Cases 2026"]}},"is_reversed":false,"rounded_zeros":0}},"is_late":false}],"ending":"."},"original":{"name":"","text":"Town,Cases 2025,Cases 2026\nAshby,300,400\nElmton,520,352\nOakham,77,91"},"revised":{"name":"","text":""},"renames":[]}
