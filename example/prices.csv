sku,channel,from,to,price,coupon,minimum_spend
serum-30,tmall,2027-01-01,2027-01-16,319,20,
serum-30,tmall,2027-01-17,2027-01-19,399,,
serum-30,jd,2027-01-01,2027-01-19,319,,
cream-50,tmall,2027-01-01,2027-01-19,200,,
cream-50,jd,2027-01-01,2027-01-05,,,
cream-50,jd,2027-01-06,2027-01-19,200,,
