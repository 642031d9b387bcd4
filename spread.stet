// Shuffles items while spacing out those that share a group or a subgroup.

pub module

part report

import ./core/grouping { group_by_keys }
