Eviction filings doubled in Eastfield as rents outran wages

Landlords in Port Alder filed 3,727 eviction cases in 2026, up 13 percent on the year before, according to court records. Nearly half of the filings ended in an eviction.

Tenants were pursued for $8.9 million in unpaid rent, and filings were higher in six of the city’s eight districts.

Eastfield had the highest filing rate, at 9.4 percent of renting households. Cases there jumped from 318 to 655.

“We used to see a family every few days,” said Marisol Okafor, who has run a legal clinic for 11 years. “Now they’re lined up before we open.”

Harborside still had the most filings, 731, or about one in five across the city. In Millbrook, courts ordered 236 evictions.

Old Town saw the steepest fall, down 23 percent, after the council began paying for tenants’ lawyers there. In Riverside, filings fell 18 percent. The council votes on March 3 on whether to extend the program.
