# Notes

## Open questions

- **How are days that haven't happened yet to be judged?** Claims are written weeks before they run.
  The price list is taken at its word for those days, and they have no sales, so the check should be
  run again on the eve of the festival.
- **Who is an ordinary customer?** Only someone whose price and coupon were open to everyone. If a
  platform regards free membership as ordinary, those sales have to be entered as `everyone`.
- **Does matching an earlier low count as "lowest"?** It does. Only a lower price contradicts it.

## Rules that must always hold

1. A brief price rise never establishes a comparison price unless it meets the required duration and
   sales count.
2. Advertised savings are never rounded upward.
3. A sample that was never sold gets a value only under an explicit rule.
4. Nothing is called the lowest price if an ordinary customer could pay less in that period, or if a
   day of the period is missing from the records.
5. A coupon never makes a saving look larger than it is for an ordinary customer.
6. Any wording that is suggested to us would itself pass the check.
