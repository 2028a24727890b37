expect levinson([0.0; lag_count]) is none
