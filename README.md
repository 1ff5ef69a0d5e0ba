# Neighbor Table Mapper

An HTTP service that polls simulated switches and routers for their neighbor tables, and merges
them into one map of nodes and links. It keeps its data in Postgres.
