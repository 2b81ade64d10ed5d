#  Trade on    Quote                   Spend            Receive  Arrives           Cost
1  2027-01-08  bank        10,000,009.17 ARS       6,772.42 USD  2027-01-08  124.14 USD
2  2027-01-08  mep         19,999,987.63 ARS      13,664.11 USD  2027-01-11  128.98 USD
3  2027-01-08  euro-wire        6,000.00 EUR       6,441.17 USD  2027-01-12   38.83 USD
4  2027-01-08  exchange     2,227,070.26 ARS  1,515.687352 USDC  2027-01-08   20.23 USD
5  2027-01-12  pix             50,000.00 BRL  8,877.005347 USDC  2027-01-12   51.56 USD
6  2027-01-12  off-ramp   10,392.692693 USDC      10,372.30 USD  2027-01-13   20.39 USD

Due         Bill                     Amount   Dollars left
2027-01-08  Cloud hosting      6,500.00 USD   1,772.42 USD
2027-01-13  Chip supplier     14,000.00 USD  18,250.00 USD
2027-01-20  Contract factory  18,250.00 USD       0.00 USD

Kept: 9,772,932.94 ARS + 0.000006 USDC
Total cost: 384.13 USD
One more dollar by 2027-01-20 costs 1.0144 USD
