{"story":{"claims":[{"before":"Ashby leads with ","words":"412","decision":{"confirmed":{"source":{"amount":{"cell":["Ashby","Cases 2026"]}},"is_reversed":false,"rounded_zeros":0}},"is_late":false},{"before":" cases. Oakham had ","words":"95","decision":{"confirmed":{"source":{"amount":{"cell":["Oakham","Cases 2026"]}},"is_reversed":false,"rounded_zeros":0}},"was":"91","is_late":true}],"ending":"."},"original":{"name":"","text":"Town,Cases 2025,Cases 2026\nAshby,300,412\nElmton,520,352\nOakham,77,91"},"revised":{"name":"","text":"Town,Cases 2025,Cases 2026\nAshby,300,340\nElmton,520,352\nOakham,77,95"},"renames":[],"answers":[],"is_upgraded":true}
