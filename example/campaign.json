{
  "channels": ["tmall", "jd"],
  "platforms": {
    "tmall": {
      "comparison": {"lookback_days": 15, "minimum_days": 7, "minimum_sales": 20, "basis": "latest"},
      "compares_sizes": true
    },
    "jd": {
      "comparison": {"lookback_days": 15, "minimum_days": 7, "minimum_sales": 10, "basis": "lowest"},
      "other_channels": ["tmall"],
      "unsold_sample_percent": 50
    }
  },
  "products": {
    "serum-5": {"line": "serum", "size": "5ml", "sample": true},
    "serum-30": {"line": "serum", "size": "30ml"},
    "serum-75": {"line": "serum", "size": "75ml"},
    "cream-50": {"line": "cream", "size": "50g"},
    "new-year-set": {"contents": {"serum-30": 1, "cream-50": 1, "serum-5": 2}}
  },
  "offers": [
    {
      "id": "serum", "sku": "serum-30", "platform": "tmall",
      "from": "2027-01-20", "to": "2027-01-26", "price": 229,
      "coupons": [{"amount": 30, "minimum_spend": 200, "audience": "everyone"}],
      "claims": ["half price", "lowest this year"]
    },
    {
      "id": "cream", "sku": "cream-50", "platform": "jd",
      "from": "2027-01-20", "to": "2027-01-26", "price": 169,
      "claims": ["今年最低价", "85折"]
    },
    {
      "id": "big-bottle", "sku": "serum-75", "platform": "tmall",
      "from": "2027-01-20", "to": "2027-01-26", "price": 449,
      "claims": ["原价899元", "30% off (unit price vs. 30ml)"]
    },
    {
      "id": "set-tmall", "sku": "new-year-set", "platform": "tmall",
      "from": "2027-01-20", "to": "2027-01-26", "price": 399,
      "claims": ["worth ¥540"]
    },
    {
      "id": "set-jd", "sku": "new-year-set", "platform": "jd",
      "from": "2027-01-20", "to": "2027-01-26", "price": 399,
      "claims": ["价值540元"]
    }
  ]
}
