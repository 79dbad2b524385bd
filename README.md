# Detector Shift Credits

An HTTP service on Postgres where the institutes that share a detector claim and swap its shifts.
