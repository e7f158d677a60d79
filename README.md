# Donated equipment screening

A library, with a small command, that decides whether medical equipment offered to a surgical
mission would work at the host hospital.
