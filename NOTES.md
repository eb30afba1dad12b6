# Notes

## Open questions
- **Can the target be met while a cluster is silent?** The spec doesn't say. A silent cluster may
  have had any number of requests of any speed, so the fleet's verdict is "undecided" then. The
  verdict for the clusters that answered is printed beside it.
- **What do the monitors speak?** The spec gives no API. Both are taken to speak the one in
  README.md, in which every cluster has a histogram of its own, beside any groups that it's in.
- **What if the monitors disagree about a cluster?** Neither is taken to be right. Requests that
  one reading has and another lacks may have taken any time, and if two readings' ranges don't
  meet, the range takes in both. That's only noticed where both were asked for, and only in the
  fleet's total and range. The list of slow clusters takes each histogram at its word.
- **Which requests are slow?** They're taken to be those that took longer than the target.

## Rules that always hold
1. No cluster's requests are counted twice.
2. The true percentile of the counted requests is inside the range. It's worked out from counts,
   and percentiles are never averaged.
3. The target is called met or missed only when the whole possible range lies on one side of it.
4. Every cluster that didn't answer is named beside the result.
5. Looking at smaller groups never loses a cluster that was already counted.
6. No cluster is blamed for more slow requests than it surely had, or cleared of any that it may
   have had.
