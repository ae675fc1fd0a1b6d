{"story":{"claims":[{"before":"Ashby had ","words":"412","decision":{"confirmed":{"source":{"amount":{"cell":["Ashby","Cases 2026"]}},"is_reversed":false,"rounded_zeros":0}},"is_late":false},{"before":" cases in 2025.\n\nElmton had ","words":"412","decision":{"confirmed":{"source":{"amount":{"cell":["Ashby","Cases 2026"]}},"is_reversed":false,"rounded_zeros":0}},"is_late":false},{"before":" cases.\n\nOakham had ","words":"2026","decision":{"confirmed":{"source":{"amount":{"cell":["Oakham","Cases 2026"]}},"is_reversed":false,"rounded_zeros":0}},"is_late":false}],"ending":"."},"original":{"name":"","text":"Town,Cases 2025,Cases 2026\nAshby,305,412\nElmton,520,352\nOakham,77,2026"},"revised":{"name":"","text":""},"renames":[],"answers":[],"is_upgraded":true,"early_text":""}
