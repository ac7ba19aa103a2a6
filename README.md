# Printer supplies and steering

An HTTP service that forecasts when office printers will run dry, allocates spare cartridges and
tells printers to economize or redirect work until supplies arrive.
