# Can My World Be Finished

An HTTP service on Postgres that checks children's linked rooms, keys and switches before a world is
published, and explains in simple words why the treasure can't be reached.
