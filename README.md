# spread
A Stet package that shuffles items while spacing out those that share a group or a subgroup.
