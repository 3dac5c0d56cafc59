# Pole Zero Workbench Pages

An HTTP service that shows what rounding to fixed point does to a digital filter, stage by stage.
