# Roles From Tangled Grants

An HTTP service that finds shared roles in two companies' piles of individual repository grants, and
converts people to them without changing what anyone can do.
