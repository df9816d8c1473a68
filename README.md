# Proving the Young Bulls

An HTTP service for a cattle breeding game, in which a bull's worth has to be estimated from
daughters raised in herds of very different quality. SPEC.md is the brief.
