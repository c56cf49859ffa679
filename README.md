# Crossed Bearings on Smoke
A TCP server that collects fire lookouts' bearings on smoke.
