# A small flat with a narrow hallway.
packers 3
carriers 1
loaders 1
hallway 2

room kitchen plates pots pans glasses
room study desk books files lamp
room bedroom linen coats mirror

at 0s stall load kitchen/glasses forever  # It won't fit on the truck.
at 4m stall carry 45s                     # A neighbor blocks the steps.
at 9m cancel study
