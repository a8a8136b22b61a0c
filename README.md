# Census Workload Map

A TCP server where field supervisors trade map blocks among temporary workers. SPEC.md describes it.
