# Firmware Table Inspector

An HTTP service that checks boot configuration blobs before they're flashed. See SPEC.md.
