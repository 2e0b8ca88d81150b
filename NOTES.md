# Notes

## Open questions
SPEC.md is a brief. These are the choices that the operator should confirm.
- **What is a stop?** Here, one knot or less at a pier, in reports that span 20 seconds. A shorter touch isn't a call.
- **What is on time?** Here, leaving from one minute early to five minutes late, or arriving at the last pier no more than five minutes late.
- **Late, or a substitute?** AIS doesn't say which sailing a boat is running. Here the rostered boat is believed unless another fits the timetable over ten minutes better. So on a line with a boat every ten minutes or less, two boats that swap duties can be read as running late.

## Rules that must always hold
1. A broadcast heard by several receivers counts once.
2. A sentence with a bad checksum moves no vessel.
3. Passing a pier at speed is never a call.
4. Position jitter while a ferry is moored never creates a second arrival.
5. One trip of one boat is never credited to two sailings.
6. A call that a manager has read is never lost, and once its departure is logged it never changes.
