# Included Elevator Callouts

An HTTP service that decides whether an elevator repair visit is included in the contract,
chargeable, or a free return to a fault that wasn't fixed.
