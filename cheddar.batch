# The morning's cheddar vat. Fat and protein are percentages by weight.
milk_weight   = 1000
milk_fat      = 3.8
milk_protein  = 3.2
cream_fat     = 40
cream_protein = 2
skim_fat      = 0.05
skim_protein  = 3.4
skim_on_hand  = 200
vat_capacity  = 1200
target_ratio  = 0.95  # protein to fat
