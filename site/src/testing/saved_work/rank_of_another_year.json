{"story":{"claims":[{"before":"Elmton had the ","words":"highest","decision":{"confirmed":{"source":{"rank":["Elmton",{"column":"Cases 2025"},"top"]},"is_reversed":false,"rounded_zeros":0}},"is_late":false}],"ending":" count in 2026."},"original":{"name":"","text":"Town,Cases 2025,Cases 2026\nAshby,300,412\nElmton,520,352\nOakham,77,91"},"revised":{"name":"","text":""},"renames":[],"answers":[],"is_upgraded":true,"early_text":""}
