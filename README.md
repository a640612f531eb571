# Shared Wire Sensor Bus

A TCP gateway to simulated sensors that share one wire.
