# Cafeteria Refill Calls

An HTTP service that predicts when each serving pan will empty and gives cooks refill jobs.
