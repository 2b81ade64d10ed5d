today 2027-01-11
currency ARS decimals 2 worth 1450 ARS per USD

hold 10,000,000 ARS
bill 1,000 USD due 2027-01-12 Hosting
bill 2,000 USD due 2027-01-15 Chips

quote bank ARS to USD
  rate 1500 ARS per USD
  settles T+1

quote broker ARS to USD
  rate 1460 ARS per USD
  settles T+2
