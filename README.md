# Follow The Lifter
A broker that lets strength coaches subscribe to athletes, while the sensors that publish each lift know only which rack they're on. SPEC.md describes it.
