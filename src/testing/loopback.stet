// Only tests import this. All of it is in loopback.fakes, which has to be next to a module.
