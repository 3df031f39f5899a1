serum: serum-30 on tmall for ¥199 from 2027-01-20
  OVERSTATED: half price
    serum-30: comparison price ¥299
    compared with ¥299
    contradicted by 2027-01-05 to 2027-01-16: serum-30 on tmall, as low as ¥299
    strongest wording: 33.4% off
  SUPPORTED: lowest this year
    no price was lower in the 19 days before the offer
    strongest wording: lowest this year

cream: cream-50 on jd for ¥169 from 2027-01-20
  OVERSTATED: 今年最低价
    there was a lower price in the 19 days before the offer
    contradicted by 2027-01-02: cream-50 on tmall, as low as ¥166.66
    strongest wording: 17天最低价
  SUPPORTED: 85折
    cream-50: comparison price ¥200
    compared with ¥200
    strongest wording: 8.45折

big-bottle: serum-75 on tmall for ¥449 from 2027-01-20
  UNPROVEN: 原价899元
    serum-75: no value, as it was never sold to an ordinary customer
    strongest wording: 6.01折（按单价对比30ml）
  SUPPORTED: 30% off (unit price vs. 30ml)
    serum-75: 75ml at the unit price of serum-30 (¥299 for 30ml)
    compared with ¥747.5
    strongest wording: 39.9% off (unit price vs. 30ml)

set-tmall: new-year-set on tmall for ¥399 from 2027-01-20
  UNPROVEN: worth ¥540
    serum-30: comparison price ¥299
    cream-50: comparison price ¥200
    2 x serum-5: no value, as it's a sample that was never sold, and the platform has no rule for those
    compared with ¥499
    strongest wording: worth ¥499

set-jd: new-year-set on jd for ¥399 from 2027-01-20
  SUPPORTED: 价值540元
    serum-30: comparison price ¥299
    cream-50: comparison price ¥200
    2 x serum-5: 5ml at 50% of the unit price of serum-30 (¥299 for 30ml)
    compared with ¥548.82
    strongest wording: 价值548.82元

4 supported, 2 overstated, 2 unproven
