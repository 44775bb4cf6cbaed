policy,insurer,premium,covers,claim_deductible,yearly_deductible,customer_percent,claim_limit,yearly_limit
Accident Only,Burrow,96,accident,100,,0,2500,
Essential,Burrow,264,accident;illness,,500,30,,4000
Complete,Burrow,648,accident;illness;dental;wellness,,150,10,,12000
Per Visit,Fetchwell,348,accident;illness,120,,0,1500,6000
Per Visit Plus,Fetchwell,540,accident;illness;dental,75,,0,3000,9000
Safety Net,Northpaw,180,accident;illness,,1500,0,,
Everyday,Northpaw,420,accident;illness;dental;wellness,,,20,,2000
Classic,Tailwind,420,accident;illness;dental,,250,20,,10000
Premier,Tailwind,960,accident;illness;dental;wellness,,,0,,
