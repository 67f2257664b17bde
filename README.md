# Voice Command Reliability Diary

Collects the UDP reports of a voice-controlled apartment's recognizer, hub and appliances.

    stet build
    tmp/main --reports 127.0.0.1:7400 --port 7401 --data data
