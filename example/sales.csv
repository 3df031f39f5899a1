sku,channel,date,price,units,refunded,coupon,minimum_spend,audience
cream-50,tmall,2027-01-02,200,41,3,50,300,everyone
serum-30,tmall,2027-01-03,319,18,,20,,everyone
serum-30,tmall,2027-01-08,120,6,,,,staff
serum-30,jd,2027-01-09,319,11,1,,,everyone
cream-50,tmall,2027-01-10,200,25,2,,,everyone
cream-50,jd,2027-01-12,200,9,,,,everyone
serum-30,tmall,2027-01-14,319,22,1,20,,everyone
serum-5,tmall,2027-01-14,0,22,,,,everyone
serum-30,tmall,2027-01-18,399,30,,,,everyone
