# One repeat fault, such as a second bad battery, retires a machine.
retire-after 1

appeal-within 14 days

group year7  minor 2 major 1 home nothing
group year9  minor 1 major 0 home own-laptop for 180 days
group year11 minor 2 major 1 home any-laptop for 365 days

stock shelf
aside bench vendor lost

symptoms cracked-screen scratched-lid dead-battery loose-hinge missing-key
