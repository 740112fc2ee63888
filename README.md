# Errands and Pocket Cash

An HTTP service that dispatches motorcycle errands, and follows the cash in each rider's pocket.

    stet build
    tmp/main

It listens on http://127.0.0.1:8080, and saves its data in data/.
