today 2027-01-08
holiday 2027-01-18

# What each currency is worth to us, which is what costs are measured against.
currency ARS  decimals 2 worth 1450 ARS per USD
currency EUR  decimals 2 worth 1.08 USD per EUR
currency BRL  decimals 2 worth 5.60 BRL per USD
currency USDC decimals 6 worth 1 USD per USDC

hold 1,500 USD
hold 42,000,000 ARS
hold 6,000 EUR
hold 50,000 BRL from 2027-01-12

bill  6,500 USD due 2027-01-08 Cloud hosting
bill 14,000 USD due 2027-01-13 Chip supplier
bill 18,250 USD due 2027-01-20 Contract factory

quote bank ARS to USD
  rate 1450 ARS per USD
  spread 2.5%
  tier 10,000,000 ARS spread 1.8%
  settles T+0

quote mep ARS to USD
  rate 1452 ARS per USD
  spread 0.6%
  tier 15,000,000 ARS spread 0.3%
  fee 0.5%
  max 20,000,000 ARS
  settles T+1

quote euro-wire EUR to USD
  rate 1.08 USD per EUR
  spread 0.35%
  fee 15 EUR
  settles T+2

quote pix BRL to USDC
  rate 5.61 BRL per USDC
  spread 0.4%
  settles T+0

quote exchange ARS to USDC
  rate 1462 ARS per USDC
  fee 0.5%
  settles T+0

quote off-ramp USDC to USD
  rate 1 USD per USDC
  spread 0.1%
  fee 10 USD
  min 1,000 USDC
  settles T+1

quote bank-back USD to ARS
  rate 1450 ARS per USD
  spread 2.5%
  settles T+0
