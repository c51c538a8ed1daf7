# Tightrope in the Wind

Cross a gusty gorge by shifting a heavy balancing pole that always answers a moment late.
