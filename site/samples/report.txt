The queue test is flaky again. It failed in 7 of the last 200 runs, always on a loaded builder, and always like this:

$ ./run-tests --shard 3 --seed 41227 tests/queue
2027-01-07 22:41:09 INFO  queue.worker  lease renewed for job 88213 on arm-03 (ttl=30s)
2027-01-07 22:41:40 ERROR queue.worker  lease expired for job 88213 on arm-03 (late=1.2s)
Traceback (most recent call last):
  File "tests/queue/test_lease.py", line 58, in test_renewal
    assert job.owner == worker.name
AssertionError: None != 'arm-03'

| builder | runs | failures |
|---------|------|----------|
| arm-03  |   61 |        6 |
| x86-07  |  139 |        1 |

I can think of two ways out:

- Renew the lease when half of it is left, and not at the last moment. That is the one-line patch below.
- Give the test a fake clock, which is more work, but:
  - it would no longer depend on how busy the builder happens to be, and
  - it would take a second to run, where it now takes forty.

@@ -41,3 +41,3 @@ class Worker:
     def renew_at(self):
-        return self.leased_at + self.ttl
+        return self.leased_at + self.ttl / 2

-- 
Priya Raman
Build farm, second floor
