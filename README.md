# Mod Capability Grants

An HTTP service that traces which engine abilities a game mod's scripts can reach, and lets each
player grant or withdraw them.
