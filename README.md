# Modular Railway Hall Plan

An HTTP service in which a model railway society plans a layout from its members' modules.
