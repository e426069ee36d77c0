# pageturn

Divides a comic script into pages, so that surprises come after a page turn.
