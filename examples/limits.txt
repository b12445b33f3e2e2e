# Limits for maneuver.log
shoulder <= 14 deg
brake = released while shoulder > 12 deg
