# Driver store

An HTTP service that chooses a driver package for each device of each laptop model.
