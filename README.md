# leakremover

A package that learns how a backing track leaks into a singer's microphone, and subtracts the predicted leak from the recording.
