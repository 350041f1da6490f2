{"loose": ["footer"], "sizes": {"footer": 9}, "layouts": {"Sourced": {"to": "Plain"}}}
