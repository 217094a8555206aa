# Gearbox Service Bulletins

An HTTP service that publishes modification bulletins for a helicopter gearbox. See SPEC.md.
