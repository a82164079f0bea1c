# Confidential Baseline Drift Desk
A line-based TCP server that tells teams how far a batch has drifted from a baseline, without showing them the baseline.
