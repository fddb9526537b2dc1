# graphpack
Compresses a directed graph's neighbor lists, while any node's list stays readable on demand.
