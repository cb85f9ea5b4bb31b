# Thesis Citation Session
A TCP server that turns a thesis's rough citation markers into finished citations.
